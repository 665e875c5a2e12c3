[Script Info]
ScriptType: v4.00+

[V4+ Styles]
Format: Name, Fontname, Fontsize
Style: Default,Arial,48
Style: Sign,Georgia,36

[Events]
Format: Layer, Start, End, Style, Name, MarginL, MarginR, MarginV, Effect, Text
Dialogue: 0,0:00:01.00,0:00:06.00,Sign,,0,0,0,,{\pos(640,90)\p1}m 0 0 l 300 0 300 60 0 60
Dialogue: 1,0:00:01.00,0:00:01.04,Sign,,0,0,0,,{\pos(640,90)}Pla
Dialogue: 1,0:00:01.04,0:00:01.08,Sign,,0,0,0,,{\pos(641,90)}Platfo
Dialogue: 1,0:00:01.08,0:00:06.00,Sign,,0,0,0,,{\pos(644,92)\c&H000000&\blur3}Platform 9
Dialogue: 2,0:00:01.08,0:00:06.00,Sign,,0,0,0,,{\pos(642,90)}Platform 9
Dialogue: 0,0:00:02.00,0:00:04.00,Default,Mia,0,0,0,,Well, is this {\i1}our{\i0} train?
Dialogue: 0,0:00:03.00,0:00:05.00,Default,Ken,0,0,0,,No, run!
