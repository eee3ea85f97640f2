module credit

go 1.22
