import ./codebook { Codebook }
import ./coding { code_wave }
import ./wave { Wave }
import ./wordings { count_wordings }

test "the sample has sixty jobs in about nine hundred spellings, as the first screen says" {
  wave = Wave { name: "Sample", respondents: survey(1) }
  expect job_lines.utf8_lossy().lines().size == 60
  expect 850 <= count_wordings(code_wave(wave, Codebook())).size < 950
}
