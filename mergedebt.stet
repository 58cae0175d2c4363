// Predicts when a database's postponed file merging will fill its disk or make writers wait.

pub module
