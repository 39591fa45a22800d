# migrations

A Stet package that upgrades JSON documents through declared steps, and squashes a long chain of them into one shorter plan.
