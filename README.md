# mergedebt

Predicts when a database's postponed file merging will fill its disk or make the application wait. It's a library for Go programs, and SPEC.md describes it.
