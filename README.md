# lockorder

A package that learns the order in which firmware takes its locks, and warns of possible deadlocks.
