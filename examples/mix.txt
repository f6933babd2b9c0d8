ATU_00000001
  channel    AC_00010001 "FrontLeft"
  carries    loudspeaker: M+030 at azimuth 30, elevation 0, distance 1
  pack       AP_00010002 "Stereo"
  object     AO_1001 "Music"
  content    ACO_1001 "Music & effects"
  programme  APR_1001 "Trailer"

ATU_00000002
  channel    AC_00010002 "FrontRight"
  carries    loudspeaker: M-030 at azimuth -30, elevation 0, distance 1
  pack       AP_00010002 "Stereo"
  object     AO_1001 "Music"
  content    ACO_1001 "Music & effects"
  programme  APR_1001 "Trailer"

ATU_00000003
  channel    AC_00031001 "Helicopter"
  carries    moving object, in 3 blocks: from azimuth 90, elevation 10, distance 1 to azimuth -90, elevation 10, distance 1
  pack       AP_00031001 "Helicopter"
  object     AO_1003 "Helicopter"
  inside     AO_1002 "Effects"
  content    ACO_1001 "Music & effects"
  programme  APR_1001 "Trailer"

3 tracks, 0 errors, 0 warnings
