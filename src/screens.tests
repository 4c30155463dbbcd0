// Reads a screen's text as a player would.
import ./goods { Good }

pub fn words_of(good: Good) -> Text {
  "{good.color.name} {good.material.name} {good.scale.name} {good.purpose.name}"
}

// The tags of each good that's listed after this mark.
pub fn goods_marked(screen: Str, mark: Str) -> Set<Text> {
  var found = Set<Text>()
  for line in screen.replace("│", " ").lines() {
    for entry in line.split_text("{mark} ").list()[1..] {
      tags = entry["cauldron ".size..].words().list()[..4]
      found.add(tags.join(" "))
    }
  }

  found
}
