type,due_at,critical_at
playground,45,30
path,40,20
bench,30,never
