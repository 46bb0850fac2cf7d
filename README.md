# tenure
A two-way map whose pairings hold for periods, for labels that pass from one owner to another.
