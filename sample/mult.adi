The multiplier position of W1AW, whose clock is 90 s fast <EOH>
<QSO_DATE:8>20270109 <TIME_ON:6>120230 <CALL:5>K1ABC <BAND:3>20m <FREQ:6>14.025 <MODE:2>CW
<RST_SENT:3>599 <STX_STRING:1>5 <RST_RCVD:3>599 <SRX_STRING:1>4 <EOR>
