<?xml version="1.0" encoding="UTF-8"?>
<!-- A stereo bed from the common definitions, and one moving object. -->
<ituADM xmlns="urn:metadata-schema:adm"><coreMetadata><format>
<audioFormatExtended version="ITU-R_BS.2076-2">
  <audioProgramme audioProgrammeID="APR_1001" audioProgrammeName="Trailer" start="01:00:00.00000" end="01:00:10.00000">
    <audioContentIDRef>ACO_1001</audioContentIDRef>
  </audioProgramme>
  <audioContent audioContentID="ACO_1001" audioContentName="Music &amp; effects">
    <audioObjectIDRef>AO_1001</audioObjectIDRef>
    <audioObjectIDRef>AO_1002</audioObjectIDRef>
  </audioContent>
  <audioObject audioObjectID="AO_1001" audioObjectName="Music">
    <audioPackFormatIDRef>AP_00010002</audioPackFormatIDRef>
    <audioTrackUIDRef>ATU_00000001</audioTrackUIDRef>
    <audioTrackUIDRef>ATU_00000002</audioTrackUIDRef>
  </audioObject>
  <audioObject audioObjectID="AO_1002" audioObjectName="Effects">
    <audioObjectIDRef>AO_1003</audioObjectIDRef>
  </audioObject>
  <audioObject audioObjectID="AO_1003" audioObjectName="Helicopter" start="00:00:02.00000" duration="00:00:04.00000">
    <audioPackFormatIDRef>AP_00031001</audioPackFormatIDRef>
    <audioTrackUIDRef>ATU_00000003</audioTrackUIDRef>
  </audioObject>
  <audioPackFormat audioPackFormatID="AP_00031001" audioPackFormatName="Helicopter" typeDefinition="Objects">
    <audioChannelFormatIDRef>AC_00031001</audioChannelFormatIDRef>
  </audioPackFormat>
  <audioChannelFormat audioChannelFormatID="AC_00031001" audioChannelFormatName="Helicopter" typeDefinition="Objects">
    <audioBlockFormat audioBlockFormatID="AB_00031001_00000001" rtime="00:00:00.00000" duration="00:00:01.50000">
      <position coordinate="azimuth">90</position>
      <position coordinate="elevation">10</position>
    </audioBlockFormat>
    <audioBlockFormat audioBlockFormatID="AB_00031001_00000002" rtime="00:00:01.24000S48000" duration="00:00:00.40000S48000">
      <position coordinate="azimuth">0</position>
      <position coordinate="elevation">45</position>
    </audioBlockFormat>
    <audioBlockFormat audioBlockFormatID="AB_00031001_00000003" rtime="00:00:02.16000S48000" duration="00:00:01.32000S48000">
      <position coordinate="azimuth">-90</position>
      <position coordinate="elevation">10</position>
    </audioBlockFormat>
  </audioChannelFormat>
  <audioTrackUID UID="ATU_00000001" sampleRate="48000" bitDepth="24">
    <audioTrackFormatIDRef>AT_00010001_01</audioTrackFormatIDRef>
    <audioPackFormatIDRef>AP_00010002</audioPackFormatIDRef>
  </audioTrackUID>
  <audioTrackUID UID="ATU_00000002" sampleRate="48000" bitDepth="24">
    <audioTrackFormatIDRef>AT_00010002_01</audioTrackFormatIDRef>
    <audioPackFormatIDRef>AP_00010002</audioPackFormatIDRef>
  </audioTrackUID>
  <audioTrackUID UID="ATU_00000003" sampleRate="48000" bitDepth="24">
    <audioChannelFormatIDRef>AC_00031001</audioChannelFormatIDRef>
    <audioPackFormatIDRef>AP_00031001</audioPackFormatIDRef>
  </audioTrackUID>
</audioFormatExtended>
</format></coreMetadata></ituADM>
