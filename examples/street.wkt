POLYGON ((2683100000 1247500000, 2683116000 1247512000, 2683098000 1247536000, 2683089712 1247530455, 2683082000 1247524000, 2683100000 1247500000))
POLYGON ((2683116000 1247512000, 2683133600 1247525200, 2683115600 1247549200, 2683098000 1247536000, 2683116000 1247512000))
POLYGON ((2683115600 1247549200, 2683133600 1247525200, 2683145601 1247534200, 2683157600 1247543200, 2683139600 1247567200, 2683115600 1247549200), (2683130000 1247550000, 2683133200 1247552400, 2683135000 1247550000, 2683131800 1247547600, 2683130000 1247550000))
POLYGON ((2683135000 1247550000, 2683133200 1247552400, 2683130000 1247550000, 2683131800 1247547600, 2683135000 1247550000))
POLYGON ((2683100000 1247500000, 2683103600 1247495200, 2683161200 1247538400, 2683157600 1247543200, 2683145601 1247534200, 2683133600 1247525200, 2683116000 1247512000, 2683100000 1247500000))
POLYGON ((2683098800 1247511600, 2683106800 1247517600, 2683101400 1247524800, 2683093400 1247518800, 2683098800 1247511600))
POLYGON ((2683115400 1247521550, 2683125000 1247528750, 2683122000 1247532750, 2683118000 1247529750, 2683113800 1247535350, 2683108200 1247531150, 2683115400 1247521550))
