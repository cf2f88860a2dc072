// Gathers the phrases that have no category yet into clusters for a person to name. A cluster is
// only a proposal, and codes nothing.
import text_search
import ./common_spellings { common_count }
import ./nearest { Example, nearest_labels }
import ./recipe { Recipe }
import ./respondent { Respondent }
import ./tidying { Tidier }
import ./typos { Spelling }
import ./wordings { Wording }

// A common spelling leads a cluster of its own, as "writer" does beside "waiter", if its neighbor
// has at most this many times as many mentions.
const typo_rarity = 4

// The wordings that tidy to the same spelling.
pub data Group { key spelling: Text, wordings: List<Wording>, count: Int }

// Its first group is the most common, and the others are near spellings of that one.
pub data Cluster { key spelling: Text, groups: List<Group>, count: Int }

pub fn Group.title(self) -> Str { @wordings[0].phrase }

// The categories that this spelling is tied between, if it's tied.
pub fn Group.rivals(self) -> List<Text> {
  if @wordings[0].verdict is :tied(categories) { categories } else { [] }
}

pub fn Cluster.title(self) -> Str { @groups[0].title() }

pub fn Cluster.is_tied(self) -> Bool { not @groups[0].rivals().is_empty() }

pub fn Cluster.has_text(self, words: Str) -> Bool {
  @groups.any(group => group.wordings.any(wording => text_search.contains(wording.phrase, words)))
}

// Several clusters as one, or none if there aren't several. Ties are left out, to be settled one
// at a time.
pub fn combine(clusters: [Cluster]) -> Cluster? {
  claim if result is some(combined) {
    every group in combined.groups {
      any cluster in clusters { not cluster.is_tied() and cluster.groups.has(group) }
    }
  }

  untied = clusters.filter(cluster => not cluster.is_tied())
  if untied.size < 2 { return none }
  Cluster {
    spelling: untied.map(cluster => cluster.spelling).join("\n"),
    groups: untied.flat_map(cluster => cluster.groups).sorted_by(group => -group.count),
    count: untied.sum(cluster => cluster.count),
  }
}

pub fn phrases_of(groups: [Group]) -> Set<Text> {
  Set.of(groups.flat_map(group => group.wordings.map(wording => wording.phrase)))
}

// The longer answers that these phrases were split out of.
pub fn sources_of(phrases: Set<Text>, respondents: [Respondent]) -> List<Text> {
  var sources = Set<Text>()
  for respondent in respondents {
    if respondent.mentions.size <= respondent.answers.size { continue }
    if respondent.mentions.any(mention => phrases.has(mention.phrase)) {
      sources.add(respondent.answers.join(" | "))
    }
  }

  sources.into_list()
}

// The most common come first, here and in each list below.
pub fn propose(wordings: [Wording], recipe: Recipe) -> List<Cluster> {
  uncoded = wordings.filter(wording => wording.verdict.category() is none)
  gather(group_by_spelling(uncoded, Tidier(recipe)), recipe.allowed_typos())
}

fn group_by_spelling(wordings: [Wording], tidier: Tidier) -> List<Group> {
  var groups = Map<Text, Group>()
  for wording in wordings {
    spelling = tidier.spelling(wording.phrase)
    edit group = groups.get_or_insert(spelling, Group { spelling, wordings: [], count: 0 })
    group.wordings.push(wording)
    group.count += wording.count
  }

  groups.values().sorted_by(group => -group.count)
}

// Each spelling joins its nearest leader, so a chain of typos can't link two different words. One
// that's equally close to two leaders, or to two categories, stands alone.
fn gather(groups: [Group], max_typos: Size) -> List<Cluster> {
  leaders = choose_leaders(groups, max_typos)
  leading = Set.of(leaders.map(leader => leader.label))
  var clusters = Map<Text, Cluster>()
  for group in groups {
    may_join = not leading.has(group.spelling) and group.rivals().is_empty()
    nearest = if may_join { nearest_leaders(group, leaders, max_typos) } else { Set() }
    spelling = if nearest.size == 1 { nearest.key_at(0) } else { group.spelling }
    edit cluster = clusters.get_or_insert(spelling, Cluster { spelling, groups: [], count: 0 })
    cluster.groups.push(group)
    cluster.count += group.count
  }

  clusters.values().sorted_by(cluster => -cluster.count)
}

fn choose_leaders(groups: [Group], max_typos: Size) -> List<Example> {
  var leaders = List<Example>(), counts = Map<Text, Int>()
  for group in groups {
    if not group.rivals().is_empty() { continue }
    nearest = nearest_leaders(group, leaders, max_typos)
    if nearest.any(leader => may_be_typo(group.count, counts[leader])) { continue }
    leaders.push(Example { spelling: Spelling(group.spelling), label: group.spelling })
    counts[group.spelling] = group.count
  }

  leaders
}

fn may_be_typo(count: Int, leader_count: Int) -> Bool {
  count < common_count or count * typo_rarity < leader_count
}

fn nearest_leaders(group: Group, leaders: [Example], max_typos: Size) -> Set<Text> {
  nearest_labels(Spelling(group.spelling), leaders, max_typos)
}
