// An array where reads see the previous round, while proposals for the next one are collected.

pub module
