// An interrupt dispatcher that runs in simulated time.

pub module
