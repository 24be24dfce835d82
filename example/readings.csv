time,temperature,light (klux)
2026-03-01 00:00,5.2C,0.0
2026-03-01 02:56,5.3C,0.0
2026-03-01 07:28,10.8C,5.6
2026-03-01 11:40,19.3C,25.5
2026-03-01 14:25,20.0C,25.5
2026-03-01 18:05,17.1C,0.0
2026-03-01 21:02,10.0C,0.0
2026-03-01 23:38,6.8C,0.0
2026-03-02 03:14,5.8C,0.0
2026-03-02 06:33,9.2C,0.4
2026-03-02 10:38,17.1C,29.0
2026-03-02 15:59,19.5C,13.1
2026-03-02 19:32,13.7C,0.0
2026-03-02 22:24,9.0C,0.0
2026-03-03 03:14,6.0C,0.0
2026-03-03 05:45,9.3C,0.0
2026-03-03 10:41,18.5C,23.9
2026-03-03 15:21,19.8C,18.9
2026-03-03 19:04,14.7C,0.0
2026-03-03 22:15,8.0C,0.0
2026-03-04 01:51,5.7C,0.0
2026-03-04 04:32,6.0C,0.0
2026-03-04 09:00,15.4C,16.2
2026-03-04 13:46,21.4C,31.1
2026-03-04 16:53,19.9C,7.2
2026-03-04 21:08,11.6C,0.0
2026-03-05 02:20,5.5C,0.0
2026-03-05 06:00,8.6C,0.0
2026-03-05 10:21,18.4C,22.9
2026-03-05 15:13,20.2C,18.2
2026-03-05 17:58,17.7C,0.2
2026-03-05 22:57,7.9C,0.0
2026-03-06 02:27,4.7C,0.0
2026-03-06 05:42,8.5C,0.0
2026-03-06 08:18,13.1C,16.0
2026-03-06 12:01,20.8C,39.1
2026-03-06 14:35,21.0C,21.2
2026-03-06 17:44,18.4C,2.1
2026-03-06 22:52,8.3C,0.0
2026-03-07 01:41,5.2C,0.0
2026-03-07 05:00,8.7C,0.0
2026-03-07 08:44,14.3C,15.8
2026-03-07 11:54,20.0C,20.1
2026-03-07 14:35,21.4C,21.9
2026-03-07 18:37,17.4C,0.0
2026-03-07 23:33,6.3C,0.0
2026-03-08 02:56,5.8C,0.0
2026-03-08 06:19,9.5C,0.0
2026-03-08 09:04,15.0C,15.1
2026-03-08 14:27,22.6C,26.5
2026-03-09 10:27,66.1F,21.2
2026-03-09 13:48,70.4F,25.7
2026-03-09 16:27,67.5F,11.9
2026-03-09 21:42,52.1F,0.0
2026-03-10 01:07,43.2F,0.0
2026-03-10 03:45,42.6F,0.0
2026-03-10 07:19,53.7F,5.3
2026-03-10 10:48,66.5F,23.3
2026-03-10 14:41,69.8F,30.4
2026-03-10 19:35,57.4F,0.0
2026-03-11 00:30,43.8F,0.0
2026-03-11 05:47,50.1F,0.0
2026-03-11 08:27,59.1F,11.1
2026-03-11 11:50,71.2F,31.2
2026-03-11 15:02,70.8F,24.0
2026-03-11 20:16,55.8F,0.0
2026-03-12 00:33,44.5F,0.0
2026-03-12 05:50,51.1F,0.0
2026-03-12 09:28,62.6F,20.2
2026-03-12 14:05,70.6F,34.6
2026-03-12 19:15,61.2F,0.0
2026-03-12 21:56,50.4F,0.0
2026-03-13 03:04,42.8F,0.0
2026-03-13 06:42,53.8F,1.2
2026-03-13 09:54,65.6F,23.5
2026-03-13 14:24,73.2F,32.1
2026-03-13 17:49,66.9F,1.2
