name,latitude,longitude,capacity,pinned
Vernor Clinic,42.3130,-83.1190,,yes
Fenkell Church,42.4010,-83.2440,200,
Joy Road Center,42.3580,-83.2230,,
Livernois Library,42.4170,-83.1410,150,
Dexter Pantry,42.3790,-83.1240,,
Conant School,42.4140,-83.0600,250,
Gratiot Hall,42.4130,-82.9930,,
Kercheval Pantry,42.3560,-83.0060,150,
East Warren Church,42.4040,-82.9440,200,
