TITLE: The Door

PANEL big
A cellar door, at the foot of the stairs.
@MARA (whisper): Is **anyone** there?

PANEL
She turns the handle.
@SFX: KREEE

PANEL spread reveal
An ocean, indoors.
@CAPTION: She *knew* better.
