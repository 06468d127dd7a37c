//! The process's ringers. There's one for each way that sleepers' own threads are scheduled, so
//! that nobody waits for a thread, or for a lock's holder, of a lower priority.

use super::ringer::Ringer;
use super::scheduling::Scheduling;
use std::cell::Cell;
use std::sync::atomic::{AtomicPtr, Ordering};
use std::time::{Duration, Instant};
use std::{iter, ptr};

struct Link {
    ringer: Ringer,
    older: Option<&'static Link>,
}

/// The head of a list of ringers, none of which is ever freed. It has no lock, since threads of
/// every priority read it, and a fork could catch one held.
static NEWEST: AtomicPtr<Link> = AtomicPtr::new(ptr::null_mut());

thread_local! {
    /// This thread's ringer, and when to look it up again. Asking the system how a thread is
    /// scheduled costs as much as the rest of a sleep, so a crowd's executor seldom does.
    static RECENT: Cell<Option<(&'static Ringer, Instant)>> = const { Cell::new(None) };
}

const TIME_TO_REMEMBER: Duration = Duration::from_micros(100);

/// Returns the ringer that's scheduled as the calling thread is, and starts it if need be.
pub(super) fn for_this_thread(now: Instant) -> &'static Ringer {
    if let Some((ringer, _)) = RECENT.get().filter(|&(_, expiry)| now < expiry) {
        return ringer;
    }

    let ringer = find_or_add(Scheduling::of_this_thread());
    ringer.start_once();
    RECENT.set(Some((ringer, now + TIME_TO_REMEMBER)));
    ringer
}

fn find_or_add(scheduling: Scheduling) -> &'static Ringer {
    loop {
        let head = NEWEST.load(Ordering::Acquire);
        // SAFETY: it's null, or a link that's never freed.
        let older = unsafe { head.as_ref() };
        let mut links = iter::successors(older, |link| link.older);
        if let Some(link) = links.find(|link| link.ringer.scheduling == scheduling) {
            return &link.ringer;
        }

        #[cfg(unix)]
        forget_ringers_in_forks();

        // If another thread adds one first, this is leaked. It has no thread yet.
        let new = Box::into_raw(Box::new(Link { ringer: Ringer::new(scheduling), older }));
        let _ = NEWEST.compare_exchange(head, new, Ordering::AcqRel, Ordering::Relaxed);
    }
}

/// A forked child has none of its parent's ringer threads, and may find their locks held. So it
/// starts with no ringers. Calling this more than once does no harm.
#[cfg(unix)]
fn forget_ringers_in_forks() {
    extern "C" fn forget() {
        NEWEST.store(ptr::null_mut(), Ordering::Release);
        RECENT.set(None);
    }

    type Hook = Option<extern "C" fn()>;
    extern "C" {
        fn pthread_atfork(before: Hook, in_parent: Hook, in_child: Hook) -> std::ffi::c_int;
    }
    // SAFETY: `forget` takes no lock and allocates nothing, so it can run in a new child.
    let error = unsafe { pthread_atfork(None, None, Some(forget)) };
    assert_eq!(error, 0, "there's no memory to watch for forks");
}
