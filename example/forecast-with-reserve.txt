== 2027 ==
Status             Asset  Type        Condition  Due since       Cost  Name
renewed (safety)   PA-1   path               19       2027  54,600.00  Lakeside loop
UNFUNDED SAFETY    PG-1   playground         28       2027  95,000.00  Elm Street play area
deferred           PG-2   playground         36       2027  75,000.00  Riverside adventure park
deferred (saving)  BE-1   bench              24       2027   7,200.00  Bandstand benches
deferred (saving)  PA-2   path               38       2027  12,825.00  Rose garden walk

Spent 54,600.00 of 120,000.00 on 1 renewal. Backlog: 190,025.00 for 4 assets.
Reserve: 0.00 brought in, 65,400.00 carried out, 0.00 lapsed.
Safety work in 2028 will be 11,250.00 short.
WARNING: 1 safety-critical asset unfunded in 2027.

== 2028 ==
Status            Asset  Type        Condition  Due since       Cost  Name
renewed (safety)  PG-1   playground         18       2027  98,325.00  Elm Street play area
renewed           BE-1   bench              15       2027   7,452.00  Bandstand benches
renewed           PA-2   path               32       2027  13,273.88  Rose garden walk
UNFUNDED SAFETY   PG-2   playground         28       2027  98,325.00  Riverside adventure park

Spent 119,050.88 of 185,400.00 on 3 renewals. Backlog: 98,325.00 for 1 asset.
Reserve: 65,400.00 brought in, 66,349.12 carried out, 0.00 lapsed.
WARNING: 1 safety-critical asset unfunded in 2028.

== 2029 ==
Status            Asset  Type        Condition  Due since        Cost  Name
renewed (safety)  PG-2   playground         18       2027  101,766.38  Riverside adventure park
renewed           BE-2   bench              29       2029    3,856.41  Duck pond benches
renewed           PA-3   path               40       2029   23,813.33  North gate avenue

Spent 129,436.12 of 156,349.12 on 3 renewals. Backlog: 0.00 for 0 assets.
Reserve: 66,349.12 brought in, 26,913.00 carried out, 0.00 lapsed.

== 2030 ==
Status   Asset  Type        Condition  Due since       Cost  Name
renewed  PG-3   playground         43       2030  83,153.84  Mill Lane toddler park

Spent 83,153.84 of 176,913.00 on 1 renewal. Backlog: 0.00 for 0 assets.
Reserve: 26,913.00 brought in, 93,759.16 carried out, 0.00 lapsed.

== Summary ==
Year      Budget  Brought in       Spent  Carried out  Lapsed     Backlog  Renewed  Deferred  Unfunded safety
2027  120,000.00        0.00   54,600.00    65,400.00    0.00  190,025.00        1         4                1
2028  120,000.00   65,400.00  119,050.88    66,349.12    0.00   98,325.00        3         1                1
2029   90,000.00   66,349.12  129,436.12    26,913.00    0.00        0.00        3         0                0
2030  150,000.00   26,913.00   83,153.84    93,759.16    0.00        0.00        1         0                0

== WARNING: safety-critical work that goes unfunded ==
Asset  Type        Unfunded in  Outcome          Name
PG-1   playground  2027         renewed in 2028  Elm Street play area
PG-2   playground  2028         renewed in 2029  Riverside adventure park
