name,ra,dec,exposure,not_before,start_by
M45,03:47:24,+24:07:00,1800,,
M1,05:34:31.9,+22:00:52,3600,20:00,20:05
M77,02:42:40.7,-00:00:48,1800,,
M31,00:42:44.3,+41:16:09,1200,,
M33,01:33:50.9,+30:39:37,900,,21:55
NGC 253,00:47:33.1,-25:17:18,900,,
M74,01:36:41.8,+15:47:01,5400,,
M42,05:35:17.3,-05:23:28,2400,,
M81,09:55:33.2,+69:03:55,7200,01:00,
M51,13:29:52.7,+47:11:43,5400,04:30,
