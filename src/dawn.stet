// What each goat is told when the train reaches Nouadhibou.
import ./coat { Coat }
import ./herd { GoatId }
import ./night
import ./portrait
import ./prose { bullet, join_and, paragraph }
import ./reflection
import ./story { Voice }
import ./wagon { Wagon }

const arrival = "Dawn. The couplings slam shut one after another, and the train stands still at "
  + "Nouadhibou. There are gulls, and beyond the ore quay the whole grey Atlantic. The herder "
  + "folds his blanket, counts everyone twice, and lifts you down beside a water trough. "
  + "You look in."

pub fn report(wagon: Wagon, me: GoatId) -> Text {
  require wagon.dust.is_morning()

  // The picture and the words are both made from this goat's own coat.
  claim reflection.draw called and portrait.describe called
  claim before reflection.draw(drawn) { is_coat_of(drawn, wagon, me) }
  claim before portrait.describe(told, owner, _) { owner == me and is_coat_of(told, wagon, me) }

  voice = Voice { herd: wagon.herd, listener: me }
  mine = wagon.dust.seen_by(me, me) else panic("every coat can be seen in the morning")
  sections = [
    paragraph(arrival),
    reflection.draw(mine),
    portrait.describe(mine, me, voice),
    paragraph(shelter_given_and_had(wagon, voice)),
    others(wagon, voice),
  ]
  sections.filter(section => not section.is_empty()).join("\n\n")
}

spec fn is_coat_of(coat: Coat, wagon: Wagon, id: GoatId) -> Bool {
  wagon.dust.seen_by(id, id) is some(own) and identical(coat, own)
}

fn shelter_given_and_had(wagon: Wagon, voice: Voice) -> Text {
  var given = List<Text>(), sentences = List<Text>()
  for friend in wagon.herd.ids() {
    gave = wagon.dust.minutes_sheltering(voice.listener, friend)
    if gave > 0 { given.push("{voice.name(friend)} {night.how_long(gave)}") }
    had = wagon.dust.minutes_sheltering(friend, voice.listener)
    if had > 0 {
      sentences.push("{voice.name(friend)} took the wind for you {night.how_long(had)}.")
    }
  }

  if not given.is_empty() {
    sentences.insert(0, "You kept the wind off {join_and(given)}.")
  }

  sentences.join(" ")
}

fn others(wagon: Wagon, voice: Voice) -> Text {
  lines = wagon.herd.ids().filter(id => id != voice.listener).map(id => {
    seen =
      wagon.dust.seen_by(voice.listener, id) else panic("another goat's coat can always be seen")
    bullet("{voice.name(id)} is {portrait.glance(seen)}.")
  })

  if lines.is_empty() { "" } else { "Beside you at the trough:\n{lines.join("\n")}" }
}
