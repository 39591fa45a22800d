// Upgrades JSON documents through declared steps, and squashes a long chain of steps into one
// shorter plan.

pub module
