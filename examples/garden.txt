ATU_00000001
  track      1
  channel    AC_00010001 "FrontLeft"
  carries    loudspeaker: M+030 at azimuth 30, elevation 0, distance 1
  pack       AP_00010002 "Stereo"
  object     AO_1001 "Music"

ATU_00000002
  track      2
  channel    AC_00010002 "FrontRight"
  carries    loudspeaker: M-030 at azimuth -30, elevation 0, distance 1
  pack       AP_00010002 "Stereo"
  object     AO_1001 "Music"

ATU_00000003
  track      3
  in use     00:00:00.00000 to 00:00:02.50000
  in use     00:00:08.00000 onward
  channel    AC_00031001 "Bee"
  carries    object: azimuth 30, elevation 0, distance 1
  pack       AP_00031001 "Bee"
  object     AO_1002 "Bee"
  object     AO_1004 "Bee again"

ATU_00000004
  track      3
  in use     00:00:02.50000 to 00:00:08.00000
  channel    AC_00031002 "Car"
  carries    object: azimuth -90, elevation 0, distance 1
  pack       AP_00031002 "Car"
  object     AO_1003 "Car"

4 tracks, 0 errors, 0 warnings
