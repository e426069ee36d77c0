TITLE: The Relief Keeper

PANEL big
Dusk. A lighthouse on a bare rock, its lamp dark. A dinghy noses up to the steps.
@CAPTION: Skerry Light had been out for nine nights.
@CAPTION: They sent me because I owned a *boat*.

PANEL
MARA, forty, in oilskins, ties up. She has a radio clipped to her collar.
@JON (radio): Any sign of old Tam?
@MARA: His washing's still on the line.

PANEL
She pushes the door. Water runs out over her boots.
@SFX: KREEEE

// From here on, take it slowly.
PANEL
The kitchen. One plate, one fork, and a crab in the teacup.
@MARA: Tam? It's the **relief**!

PANEL
Close on the logbook, open at its last page.
@CAPTION (Tam's handwriting): She does not care for the light.

PANEL
Mara climbs the spiral stair, seen from above.
@MARA (thought): Who's *she*?

PANEL
The lamp room. Mara has her hand on the big brass switch.
@TAM (whisper, off): I wouldn't.

PANEL splash reveal
TAM sits under the lens, wrapped in a blanket, with barnacles on his cheek.
@TAM: It took me **nine nights** to get her
  back to sleep.

PANEL
Mara stumbles backward, and her elbow catches the switch.
@SFX: KLAK

PANEL
Both of them, bleached white by the lamp.
@MARA: Oh, s\*\*t.

PANEL
Outside. The beam sweeps over flat black water.

PANEL spread reveal
The rock is the tip of a horn. Below the tiny lighthouse, an eye as wide as the bay is opening.
@JON (radio): Mara? Good work, we can see it from **here**!
@TAM (shout): ***Put it out!***

PANEL
Solid black.
@SFX: klak
@TAM (song): *Hush-a-bye, baby...*
