import ./codebook { Codebook }

// A codebook with the usual steps, and these phrases and their categories.
pub fn book_of(decisions: List<(Text, Text)>) -> Codebook {
  Codebook { ..Codebook(), decisions: Map.of_pairs(decisions) }
}
