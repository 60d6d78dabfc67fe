time,0,100,500
2026-06-01T00:00:00Z,-1894,-1750,-1753
2026-06-01T01:00:00Z,-1838,-1769,-1751
2026-06-01T02:00:00Z,-1778,-1773,-1750
2026-06-01T03:00:00Z,-1838,-1771,-1750
2026-06-01T04:00:00Z,-1832,-1793,-1751
2026-06-01T05:00:00Z,-1875,-1800,-1755
2026-06-01T06:00:00Z,-1924,-1795,-1751
2026-06-01T07:00:00Z,-1820,-1796,-1754
2026-06-01T08:00:00Z,-1775,-1796,-1748
2026-06-01T09:00:00Z,-1787,-1803,-1756
2026-06-01T10:00:00Z,-1729,-1818,-1754
2026-06-01T11:00:00Z,-1592,-1817,-1748
2026-06-01T12:00:00Z,-1594,-1801,-1749
2026-06-01T13:00:00Z,-1534,-1788,-1751
2026-06-01T14:00:00Z,-1550,-1798,-1753
2026-06-01T15:00:00Z,-1463,-1796,-1747
2026-06-01T16:00:00Z,-1516,-1794,-1753
2026-06-01T17:00:00Z,-1470,-1765,-1757
2026-06-01T18:00:00Z,-1299,-1778,-1745
2026-06-01T19:00:00Z,-1336,-1759,-1752
2026-06-01T20:00:00Z,-1159,-1765,-1748
2026-06-01T21:00:00Z,-1149,-1752,-1749
2026-06-01T22:00:00Z,-900,-1762,-1745
2026-06-01T23:00:00Z,-881,-1737,-1749
2026-06-02T00:00:00Z,-891,-1710,-1749
2026-06-02T01:00:00Z,-801,-1714,-1751
2026-06-02T02:00:00Z,-722,-1708,-1744
2026-06-02T03:00:00Z,-749,-1718,-1750
2026-06-02T04:00:00Z,-566,-1673,-1751
2026-06-02T05:00:00Z,-487,-1661,-1747
2026-06-02T06:00:00Z,-427,-1653,-1744
2026-06-02T07:00:00Z,-290,-1644,-1743
2026-06-02T08:00:00Z,-197,-1627,-1754
2026-06-02T09:00:00Z,-147,-1614,-1753
2026-06-02T10:00:00Z,-166,-1597,-1747
2026-06-02T11:00:00Z,-38,-1589,-1748
2026-06-02T12:00:00Z,67,-1556,-1746
2026-06-02T13:00:00Z,127,-1548,-1750
2026-06-02T14:00:00Z,142,-1526,-1746
2026-06-02T15:00:00Z,291,-1518,-1751
2026-06-02T16:00:00Z,303,,-1752
2026-06-02T17:00:00Z,393,,-1753
2026-06-02T18:00:00Z,455,,-1755
2026-06-02T19:00:00Z,565,,-1750
2026-06-02T20:00:00Z,535,,-1757
2026-06-02T21:00:00Z,660,,-1747
2026-06-02T22:00:00Z,671,-1411,-1752
2026-06-02T23:00:00Z,805,-1400,-1747
2026-06-03T00:00:00Z,795,-1371,-1750
2026-06-03T01:00:00Z,844,-1376,-1752
2026-06-03T02:00:00Z,883,-1345,-1749
2026-06-03T03:00:00Z,895,-1333,-1747
2026-06-03T04:00:00Z,961,-1327,-1751
2026-06-03T05:00:00Z,1049,-1307,-1753
2026-06-03T06:00:00Z,1049,-1303,-1752
2026-06-03T07:00:00Z,1123,-1281,-1752
2026-06-03T08:00:00Z,1072,-1273,-1752
2026-06-03T09:00:00Z,1074,-1262,-1755
2026-06-03T10:00:00Z,1111,-1251,-1748
2026-06-03T11:00:00Z,1017,-1246,-1753
2026-06-03T12:00:00Z,1134,-1235,-1749
2026-06-03T13:00:00Z,1052,-1237,-1747
2026-06-03T14:00:00Z,1038,-1222,-1748
2026-06-03T15:00:00Z,1065,-1201,-1750
2026-06-03T16:00:00Z,1196,-1231,-1757
2026-06-03T17:00:00Z,1108,-1205,-1751
2026-06-03T18:00:00Z,1023,-1222,-1752
2026-06-03T19:00:00Z,938,-1205,-1747
2026-06-03T20:00:00Z,973,-1199,-1752
2026-06-03T21:00:00Z,910,-1200,-1751
2026-06-03T22:00:00Z,975,-1207,-1744
2026-06-03T23:00:00Z,799,-1192,-1752
2026-06-04T00:00:00Z,912,-1201,-1749
2026-06-04T01:00:00Z,810,-1209,-1753
2026-06-04T02:00:00Z,593,-1197,-1752
2026-06-04T03:00:00Z,625,-1210,-1744
2026-06-04T04:00:00Z,500,-1213,-1751
2026-06-04T05:00:00Z,576,-1234,-1751
2026-06-04T06:00:00Z,532,-1213,-1745
2026-06-04T07:00:00Z,366,-1232,-1750
2026-06-04T08:00:00Z,267,-1252,-1748
2026-06-04T09:00:00Z,296,-1250,-1746
2026-06-04T10:00:00Z,150,-1253,-1750
2026-06-04T11:00:00Z,134,-1263,-1749
2026-06-04T12:00:00Z,80,-1275,-1744
2026-06-04T13:00:00Z,-30,-1280,-1748
2026-06-04T14:00:00Z,-109,-1293,-1753
2026-06-04T15:00:00Z,-96,-1318,-1751
2026-06-04T16:00:00Z,-224,-1317,-1747
2026-06-04T17:00:00Z,-268,-1338,-1753
2026-06-04T18:00:00Z,-367,-1348,-1753
2026-06-04T19:00:00Z,-420,-1362,-1753
2026-06-04T20:00:00Z,-530,-1389,-1753
2026-06-04T21:00:00Z,-611,-1405,-1750
2026-06-04T22:00:00Z,-793,-1401,-1752
2026-06-04T23:00:00Z,-777,-1434,-1751
2026-06-05T00:00:00Z,-807,-1434,-1756
2026-06-05T01:00:00Z,-882,-1446,-1751
2026-06-05T02:00:00Z,-925,-1477,-1750
2026-06-05T03:00:00Z,-1014,-1474,-1746
2026-06-05T04:00:00Z,-1216,-1514,-1749
2026-06-05T05:00:00Z,-1303,-1517,-1754
2026-06-05T06:00:00Z,-1218,-1525,-1748
2026-06-05T07:00:00Z,-1343,-1547,-1751
2026-06-05T08:00:00Z,-1381,-1560,-1749
2026-06-05T09:00:00Z,-1486,-1562,-1749
2026-06-05T10:00:00Z,-1431,-1582,-1753
2026-06-05T11:00:00Z,-1667,-1597,-1751
2026-06-05T12:00:00Z,-1609,-1624,-1750
2026-06-05T13:00:00Z,-1729,-1637,-1751
2026-06-05T14:00:00Z,-1700,-1669,-1748
2026-06-05T15:00:00Z,-1717,-1677,-1752
2026-06-05T16:00:00Z,-1768,-1671,-1750
2026-06-05T17:00:00Z,-1717,-1689,-1753
2026-06-05T18:00:00Z,-1867,-1695,-1752
2026-06-05T19:00:00Z,-1798,-1704,-1748
2026-06-05T20:00:00Z,-1806,-1724,-1750
2026-06-05T21:00:00Z,-1917,-1738,-1755
2026-06-05T22:00:00Z,-1925,-1751,-1754
2026-06-05T23:00:00Z,-1889,-1748,-1751
