shelf,kind,width_mm,height_mm,depth_mm
A1,home,1000,350,450
DAIRY,home,600,300,420
FREEZER,home,400,300,600
END1,promotion,450,350,450
TOP1,overhead,600,400,450
