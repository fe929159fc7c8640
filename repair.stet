// Repairs the damage that a bad input did to a history of jobs.

pub module

part parts/job
