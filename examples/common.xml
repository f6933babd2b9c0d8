<?xml version="1.0" encoding="UTF-8"?>
<!-- Just stereo, as a stand-in for the common definitions of ITU-R BS.2094. -->
<ituADM xmlns="urn:metadata-schema:adm"><coreMetadata><format>
<audioFormatExtended version="ITU-R_BS.2076-2">
  <audioPackFormat audioPackFormatID="AP_00010002" audioPackFormatName="Stereo" typeLabel="0001" typeDefinition="DirectSpeakers">
    <audioChannelFormatIDRef>AC_00010001</audioChannelFormatIDRef>
    <audioChannelFormatIDRef>AC_00010002</audioChannelFormatIDRef>
  </audioPackFormat>
  <audioChannelFormat audioChannelFormatID="AC_00010001" audioChannelFormatName="FrontLeft" typeLabel="0001" typeDefinition="DirectSpeakers">
    <audioBlockFormat audioBlockFormatID="AB_00010001_00000001">
      <speakerLabel>M+030</speakerLabel>
      <position coordinate="azimuth">30.0</position>
      <position coordinate="elevation">0.0</position>
      <position coordinate="distance">1.0</position>
    </audioBlockFormat>
  </audioChannelFormat>
  <audioStreamFormat audioStreamFormatID="AS_00010001" audioStreamFormatName="PCM_FrontLeft" formatLabel="0001" formatDefinition="PCM">
    <audioChannelFormatIDRef>AC_00010001</audioChannelFormatIDRef>
    <audioTrackFormatIDRef>AT_00010001_01</audioTrackFormatIDRef>
  </audioStreamFormat>
  <audioTrackFormat audioTrackFormatID="AT_00010001_01" audioTrackFormatName="PCM_FrontLeft" formatLabel="0001" formatDefinition="PCM">
    <audioStreamFormatIDRef>AS_00010001</audioStreamFormatIDRef>
  </audioTrackFormat>
  <audioChannelFormat audioChannelFormatID="AC_00010002" audioChannelFormatName="FrontRight" typeLabel="0001" typeDefinition="DirectSpeakers">
    <audioBlockFormat audioBlockFormatID="AB_00010002_00000001">
      <speakerLabel>M-030</speakerLabel>
      <position coordinate="azimuth">-30.0</position>
      <position coordinate="elevation">0.0</position>
      <position coordinate="distance">1.0</position>
    </audioBlockFormat>
  </audioChannelFormat>
  <audioStreamFormat audioStreamFormatID="AS_00010002" audioStreamFormatName="PCM_FrontRight" formatLabel="0001" formatDefinition="PCM">
    <audioChannelFormatIDRef>AC_00010002</audioChannelFormatIDRef>
    <audioTrackFormatIDRef>AT_00010002_01</audioTrackFormatIDRef>
  </audioStreamFormat>
  <audioTrackFormat audioTrackFormatID="AT_00010002_01" audioTrackFormatName="PCM_FrontRight" formatLabel="0001" formatDefinition="PCM">
    <audioStreamFormatIDRef>AS_00010002</audioStreamFormatIDRef>
  </audioTrackFormat>
</audioFormatExtended>
</format></coreMetadata></ituADM>
