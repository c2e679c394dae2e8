name,ra,dec,exposure,not_before,start_by
M45,03:47:24,+24:07:00,1800,,
M77,02:42:40.7,-00:00:48,1800,21:02,
M31,00:42:44.3,+41:16:09,1200,,
M33,01:33:50.9,+30:39:37,900,,21:55
NGC 253,00:47:33.1,-25:17:18,900,,
