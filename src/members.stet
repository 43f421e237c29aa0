// The members and their tokens, as the setting TOKENS lists them.
import json
import settings
import server/config { Tokens }
import ./protocol { max_token_size, min_token_size }

// No message shows a token or a name, since the two may have been swapped.
pub fn read_tokens() -> Tokens {
  // A `Tokens` only keeps hashes, so the tokens are checked as they're written in the setting.
  if settings.secret("TOKENS") is some(setting) {
    for token in listed_tokens(setting.expose()) { check_token(token) }
  }

  tokens = config.tokens_from_env("TOKENS")
  if not tokens.names().all(name => protocol.is_member_name(name)) {
    fail config.invalid("TOKENS", "has a name that's empty, or has a space or a control character")
  }

  tokens
}

// The setting is either `name:token,…` or `{"token":"name",…}`. A pair with no colon is left for
// `tokens_from_env` to refuse.
fn listed_tokens(setting: Str) -> List<Text> {
  if not setting.trim_start().starts_with("\{") {
    return setting.split(',').filter_map(pair => pair.cut(':').1.map(token => "{token}"))
  }

  json.parse(setting).root().entries().map(entry => "{entry.name}") catch _ {
    fail config.invalid("TOKENS", `isn't valid JSON like {"token":"name"}, or repeats a token`)
  }
}

fn check_token(token: Str) {
  if token.size < min_token_size {
    fail config.invalid(
      "TOKENS",
      "has a token under {min_token_size} bytes, which could be guessed. Is it swapped with its name?",
    )
  }

  if token.size > max_token_size {
    fail config.invalid(
      "TOKENS",
      "has a token over {max_token_size} bytes, which can't be sent in a HELLO line",
    )
  }

  if not protocol.is_word(token) {
    fail config.invalid(
      "TOKENS",
      "has a token with a space or a control character, which can't be sent in a HELLO line",
    )
  }
}
