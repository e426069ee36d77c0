// A comic script, as the writer meant it, before it has any pages.
import ./dialogue { Dialogue }

pub data Script {
  title: Text?,
  panels: List<Panel>,
  prose: List<Prose> = [],  // which only the warnings read
}

// A line of description, or a balloon's later line, that the writer may have meant as something
// else. One that begins with a \ is plainly text, and isn't listed.
pub data Prose {
  line: Int,
  text: Text,
  // It's the first description after a balloon, and is further in than that balloon's @.
  is_second_paragraph: Bool,
}

pub data Panel {
  line: Int,            // where its heading is in the script's file
  scene: Text? = none,  // the SCENE line above it, if it's that scene's first panel
  scale: Scale = :normal,
  is_reveal: Bool = false,
  description: List<Text> = [],
  balloons: List<Balloon> = [],
}

// A splash fills a page, and a spread fills two.
pub type Scale = normal | big | splash | spread

pub data Balloon {
  line: Int,       // where its @ is in the script's file
  speaker: Text?,  // none for a caption or a sound effect that names nobody
  kind: Kind,
  notes: List<Text>,  // directions for the letterer, such as "off"
  dialogue: Dialogue,
}

pub type Kind = speech | thought | whisper | shout | radio | song | caption | sfx

// The words that count toward the dialogue limit, which are all but the sound effects.
pub fn Panel.spoken_words(self) -> Size {
  claim result == @balloons.sum(balloon => words_spoken_in(balloon))

  // No talk slips past the limit, and a panel with only sound effects is silent.
  claim every balloon in @balloons {
    balloon.kind is :sfx or dialogue.words_in(balloon.dialogue) <= result
  }

  claim if every balloon in @balloons { balloon.kind is :sfx } { result == 0 }

  @balloons.sum(balloon => if balloon.kind is :sfx { 0 } else { balloon.dialogue.word_count() })
}

spec fn words_spoken_in(balloon: Balloon) -> Int {
  match balloon.kind {
    :speech | :thought | :whisper | :shout | :radio | :song | :caption =>
      dialogue.words_in(balloon.dialogue)
    :sfx => 0
  }
}

pub proof fn description_is_never_counted(a: Panel, b: Panel) {
  require a.balloons == b.balloons
  claim a.spoken_words() == b.spoken_words()
}
