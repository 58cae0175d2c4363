module mergedebt

go 1.24
