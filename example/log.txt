# A made-up hole.
start 12.000
tray tray-1.scan
tray tray-2.scan
  marker 13.500
  handling 560
tray tray-3.scan
  marker 14.500
  marker 15.000
