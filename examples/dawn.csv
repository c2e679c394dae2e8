name,ra,dec,exposure
M13,16:41:41,+36:27:36,60
M104,12:39:59,-11:37:23,60
M81,09:55:33.2,+69:03:55,120
