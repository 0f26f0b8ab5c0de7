012	POLYGON ((1000 0, 2000 0, 2000 1000, 1000 1000, 1000 0))
12	POLYGON ((0 0, 1000 0, 1000 1000, 1000 1000, 0 1000, 0 0), (400 400, 400 600, 600 600, 400 400))
12a	POLYGON ((400 600, 600 600, 400 400, 400 600))
12A	POLYGON ((1000 1000, 1000 1000, 2000 1000, 2000 2000, 1000 1000))
Aarau 7	MULTIPOLYGON (((5000 0, 6000 0, 6000 1000, 5000 0)), ((0 1000, 1000 1000, 0 2000, 0 1000)))
8	POLYGON ((0 0, 0 500, 0 1000, -1000 0, 0 0))
9	POLYGON ((0 0, 0 -1000, 1000 -1, 0 0))
CH527735063214	MULTIPOLYGON (((6000 1000, 6000 0, 7000 0, 6000 1000)))
10	POLYGON EMPTY
