//! How the system schedules a thread. A new thread takes that from the one that starts it, and
//! can't raise its priority without a privilege. Only Linux's settings are read.

pub use system::{reset_timer_slack, Scheduling};

#[cfg(target_os = "linux")]
mod system {
    use std::ffi::{c_int, c_uint, c_ulong};

    const PRIO_PROCESS: c_int = 0;
    const SCHED_FIFO: c_int = 1;
    const SCHED_RR: c_int = 2;
    const SCHED_BATCH: c_int = 3;
    const SCHED_IDLE: c_int = 5;
    const SCHED_RESET_ON_FORK: c_int = 0x4000_0000;
    const PR_SET_TIMERSLACK: c_int = 29;
    const DEFAULT_SLACK_NANOS: c_ulong = 50_000;

    /// It has a bit for each core, as `cpu_set_t` does.
    type Cores = [u64; 16];

    // In each of these, 0 stands for the calling thread.
    extern "C" {
        fn getpriority(which: c_int, who: c_uint) -> c_int;
        fn sched_getscheduler(thread: c_int) -> c_int;
        fn sched_getparam(thread: c_int, parameters: *mut c_int) -> c_int;
        fn sched_getaffinity(thread: c_int, size: usize, cores: *mut Cores) -> c_int;
        fn prctl(option: c_int, ...) -> c_int;
    }

    #[derive(Clone, Copy, PartialEq)]
    pub struct Scheduling {
        policy: c_int,
        /// Higher is more urgent. It's from -19 to 20 by niceness, and above 100 in real time.
        priority: c_int,
        cores: Cores,
    }

    impl Scheduling {
        /// A setting that the system won't tell reads the same for every thread.
        pub fn of_this_thread() -> Scheduling {
            // A `sched_param` starts with the priority, and this has room for any libc's.
            let (mut parameters, mut cores) = ([0; 16], Cores::default());

            // SAFETY: these only write to the two arrays, and within their sizes.
            unsafe {
                sched_getaffinity(0, size_of::<Cores>(), &mut cores);
                let policy = sched_getscheduler(0);
                let priority = match policy & !SCHED_RESET_ON_FORK {
                    SCHED_FIFO | SCHED_RR => {
                        sched_getparam(0, parameters.as_mut_ptr());
                        100 + parameters[0]
                    }
                    SCHED_IDLE => -100,
                    _ => -getpriority(PRIO_PROCESS, 0),
                };
                Scheduling { policy, priority, cores }
            }
        }

        /// A thread with a higher one gets to run sooner.
        pub fn promptness(&self) -> impl Ord {
            let is_batch = self.policy & !SCHED_RESET_ON_FORK == SCHED_BATCH;
            (self.priority, !is_batch, self.cores.iter().map(|bits| bits.count_ones()).sum::<u32>())
        }
    }

    /// Sets how late this thread's timers may be back to the system's default.
    pub fn reset_timer_slack() {
        // SAFETY: this option takes one number, and touches no memory.
        unsafe { prctl(PR_SET_TIMERSLACK, DEFAULT_SLACK_NANOS) };
    }
}

#[cfg(not(target_os = "linux"))]
mod system {
    #[derive(Clone, Copy, PartialEq)]
    pub struct Scheduling;

    impl Scheduling {
        pub fn of_this_thread() -> Scheduling {
            Scheduling
        }

        pub fn promptness(&self) -> impl Ord {}
    }

    pub fn reset_timer_slack() {}
}
