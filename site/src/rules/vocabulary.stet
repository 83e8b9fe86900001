// The keys of the words that a directory knows, which decide how a search is read.
pub data Vocabulary {
  // The words of people's names.
  names: Set<Text> = Set(),
  // Those of their titles, duties and teams.
  work_and_teams: Set<Text> = Set(),
}
