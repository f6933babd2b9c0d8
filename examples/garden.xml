<?xml version="1.0" encoding="UTF-8"?>
<!-- Its UIDs are defined only in chna.txt. The bee and the car take turns on one track. -->
<audioFormatExtended version="ITU-R_BS.2076-2">
  <audioObject audioObjectID="AO_1001" audioObjectName="Music">
    <audioPackFormatIDRef>AP_00010002</audioPackFormatIDRef>
    <audioTrackUIDRef>ATU_00000001</audioTrackUIDRef>
    <audioTrackUIDRef>ATU_00000002</audioTrackUIDRef>
  </audioObject>
  <audioObject audioObjectID="AO_1002" audioObjectName="Bee" duration="00:00:02.50000">
    <audioPackFormatIDRef>AP_00031001</audioPackFormatIDRef>
    <audioTrackUIDRef>ATU_00000003</audioTrackUIDRef>
  </audioObject>
  <audioObject audioObjectID="AO_1003" audioObjectName="Car" start="00:00:02.24000S48000" duration="00:00:05.50000">
    <audioPackFormatIDRef>AP_00031002</audioPackFormatIDRef>
    <audioTrackUIDRef>ATU_00000004</audioTrackUIDRef>
  </audioObject>
  <audioObject audioObjectID="AO_1004" audioObjectName="Bee again" start="00:00:08.00000">
    <audioPackFormatIDRef>AP_00031001</audioPackFormatIDRef>
    <audioTrackUIDRef>ATU_00000003</audioTrackUIDRef>
  </audioObject>
  <audioPackFormat audioPackFormatID="AP_00031001" audioPackFormatName="Bee" typeDefinition="Objects">
    <audioChannelFormatIDRef>AC_00031001</audioChannelFormatIDRef>
  </audioPackFormat>
  <audioChannelFormat audioChannelFormatID="AC_00031001" audioChannelFormatName="Bee" typeDefinition="Objects">
    <audioBlockFormat audioBlockFormatID="AB_00031001_00000001">
      <position coordinate="azimuth">30</position>
      <position coordinate="elevation">0</position>
    </audioBlockFormat>
  </audioChannelFormat>
  <audioPackFormat audioPackFormatID="AP_00031002" audioPackFormatName="Car" typeDefinition="Objects">
    <audioChannelFormatIDRef>AC_00031002</audioChannelFormatIDRef>
  </audioPackFormat>
  <audioChannelFormat audioChannelFormatID="AC_00031002" audioChannelFormatName="Car" typeDefinition="Objects">
    <audioBlockFormat audioBlockFormatID="AB_00031002_00000001">
      <position coordinate="azimuth">-90</position>
      <position coordinate="elevation">0</position>
    </audioBlockFormat>
  </audioChannelFormat>
</audioFormatExtended>
