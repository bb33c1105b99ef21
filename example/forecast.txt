== 2027 ==
Status            Asset  Type        Condition  Due since       Cost  Name
renewed (safety)  PA-1   path               19       2027  54,600.00  Lakeside loop
renewed           BE-1   bench              24       2027   7,200.00  Bandstand benches
renewed           PA-2   path               38       2027  12,825.00  Rose garden walk
UNFUNDED SAFETY   PG-1   playground         28       2027  95,000.00  Elm Street play area
deferred          PG-2   playground         36       2027  75,000.00  Riverside adventure park

Spent 74,625.00 of 120,000.00 on 3 renewals. Backlog: 170,000.00 for 2 assets.
WARNING: 1 safety-critical asset unfunded in 2027.

== 2028 ==
Status            Asset  Type        Condition  Due since       Cost  Name
renewed (safety)  PG-1   playground         18       2027  98,325.00  Elm Street play area
UNFUNDED SAFETY   PG-2   playground         28       2027  98,325.00  Riverside adventure park

Spent 98,325.00 of 120,000.00 on 1 renewal. Backlog: 98,325.00 for 1 asset.
WARNING: 1 safety-critical asset unfunded in 2028.

== 2029 ==
Status           Asset  Type        Condition  Due since        Cost  Name
renewed          BE-2   bench              29       2029    3,856.41  Duck pond benches
renewed          PA-3   path               40       2029   23,813.33  North gate avenue
UNFUNDED SAFETY  PG-2   playground         18       2027  101,766.38  Riverside adventure park

Spent 27,669.74 of 90,000.00 on 2 renewals. Backlog: 101,766.38 for 1 asset.
WARNING: 1 safety-critical asset unfunded in 2029.

== 2030 ==
Status            Asset  Type        Condition  Due since        Cost  Name
renewed (safety)  PG-2   playground          8       2027  105,328.20  Riverside adventure park
deferred          PG-3   playground         43       2030   83,153.84  Mill Lane toddler park

Spent 105,328.20 of 150,000.00 on 1 renewal. Backlog: 83,153.84 for 1 asset.

== Summary ==
Year      Budget       Spent    Unspent     Backlog  Renewed  Deferred  Unfunded safety
2027  120,000.00   74,625.00  45,375.00  170,000.00        3         2                1
2028  120,000.00   98,325.00  21,675.00   98,325.00        1         1                1
2029   90,000.00   27,669.74  62,330.26  101,766.38        2         1                1
2030  150,000.00  105,328.20  44,671.80   83,153.84        1         1                0

== WARNING: safety-critical work that goes unfunded ==
Asset  Type        Unfunded in  Outcome          Name
PG-1   playground  2027         renewed in 2028  Elm Street play area
PG-2   playground  2028-2029    renewed in 2030  Riverside adventure park
