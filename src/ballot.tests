const red: Checksum = [1; 32]
const blue: Checksum = [2; 32]
const green: Checksum = [3; 32]

fn ballot(take votes: List<Checksum?>) -> Ballot { Ballot { turn: 1, votes } }

expect ballot([]).majority() is none
expect ballot([none, none]).majority() is none
expect ballot([red]).majority() == red
expect ballot([red, blue]).majority() is none
expect ballot([blue, red, red]).majority() == red
expect ballot([red, red, blue, blue]).majority() is none

// The largest group isn't enough.
expect ballot([red, red, blue, green]).majority() is none

// Players who didn't report don't count against the rest.
expect ballot([none, none, none, red, blue, red]).majority() == red

expect ballot([red, blue, red]).consensus([0, 2]) == red
expect ballot([red, blue, red]).consensus([0, 1, 2]) is none
expect ballot([red]).consensus([]) is none
