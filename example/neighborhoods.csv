name,latitude,longitude,families
Brightmoor,42.3930,-83.2490,140
Warrendale,42.3480,-83.2290,160
Grandmont,42.3900,-83.2110,60
Bagley,42.4250,-83.1520,70
Dexter-Linwood,42.3830,-83.1210,110
Springwells,42.3080,-83.1240,170
Chadsey Condon,42.3350,-83.1220,120
North End,42.3810,-83.0750,60
Banglatown,42.4120,-83.0570,130
Osborn,42.4330,-83.0050,150
Islandview,42.3530,-83.0090,50
Morningside,42.3970,-82.9480,120
