The run position of W1AW <EOH>
<QSO_DATE:8>20270109 <TIME_ON:6>120000 <CALL:5>K1ABC <BAND:3>20m <FREQ:6>14.025 <MODE:2>CW
<RST_SENT:3>599 <STX_STRING:1>5 <RST_RCVD:3>599 <SRX_STRING:1>4 <EOR>
<QSO_DATE:8>20270109 <TIME_ON:6>120500 <CALL:4>G4XY <BAND:3>40m <FREQ:5>7.010 <MODE:2>CW
<RST_SENT:3>599 <STX_STRING:1>5 <RST_RCVD:3>599 <SRX_STRING:2>14 <EOR>
