# workgate

A gate that a Rust program awaits before each unit of work. SPEC.md describes it.
