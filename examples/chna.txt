# track UID format pack
1 ATU_00000001 AT_00010001_01 AP_00010002
2 ATU_00000002 AT_00010002_01 AP_00010002
3 ATU_00000003 AC_00031001_00 AP_00031001
3 ATU_00000004 AC_00031002_00 AP_00031002
