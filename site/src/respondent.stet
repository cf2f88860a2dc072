// A respondent, once her answers have been split into mentions and coded.
import ./matching { Mention }

pub data Respondent { key id: Text, answers: List<Text>, mentions: List<Mention> }

pub spec fn mentions_spelled(spelling: Str, coded: [Respondent]) -> Int {
  coded.sum(it => it.mentions.count(mention => mention.spelling == spelling))
}
