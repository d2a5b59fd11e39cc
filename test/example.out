interval   top_m  bottom_m  drilled_mm  recovered_mm  recovery_%  rubble_mm  pieces  sound_mm  soundness_%  flag
       1  12.000    13.500        1500          1406        93.7         64       7      1186         79.1
       2  13.500    14.500        1000           888        88.8        245       6       352         35.2
       3  14.500    15.000         500           519       103.8          0       2       519        103.8  OVER-RECOVERED by 19 mm
   total  12.000    15.000        3000          2813        93.8        309      15      2057         68.6

Sound rock is in pieces above 100 mm.
Scanned 3000 mm = 2504 rock + 309 rubble + 97 gaps + 90 markers
