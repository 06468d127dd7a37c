//! However many workers sleep on one group, another group's sleeper wakes on time.

mod common;

use common::{in_new_process, start_crowd, Team};
use workgate::Gate;

#[test]
fn a_team_is_on_time_beside_a_million_sleepers_in_its_gate() {
    in_new_process(|| {
        let team = Team::new(None);
        start_crowd(&team.gate, None, 1_000_000, 1_000_000);
        team.check_is_on_time();
    });
}

#[test]
fn a_team_is_on_time_beside_a_million_sleepers_in_another_gate() {
    in_new_process(|| {
        start_crowd(&Gate::new().unwrap(), None, 1_000_000, 1_000_000);
        Team::new(None).check_is_on_time();
    });
}

#[test]
fn a_team_is_on_time_beside_a_crowd_that_shares_its_company_and_its_period() {
    in_new_process(|| {
        let team = Team::new(Some("company"));
        start_crowd(&team.gate, Some("company"), 100_000, 100_000);
        team.check_is_on_time();
    });
}
