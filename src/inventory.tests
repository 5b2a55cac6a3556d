fn with_account(body: Str) -> Text { `{"accounts": {"billing": ` + body + "}}" }

fn parse_account(body: Str) -> Account { parse(with_account(body)).accounts["billing"] }

test "an account is rotated after 90 days, and is silent after 8, unless it says otherwise" {
  plain = parse_account(`{"consumers": {"web": {"risk": "high", "runs": "always"}}}`)
  expect plain.rotate_after_days == 90 and plain.quiet_period() == 24h * 8
  expect parse_account(`{"consumers": {}, "quiet_days": 40}`).quiet_period() == 24h * 40
}

test "a monthly job lengthens the quiet period" {
  account = parse_account(`{"consumers": {"close": {"risk": "low", "runs": "monthly"}}}`)
  expect account.quiet_period() == 24h * 32
}

test "a mistake that could hide a consumer or shorten the wait is refused" {
  body = each(
    `{}`,
    `{"consumers": {}, "consumer": {}}`,
    `{"consumers": {}, "quiet_days": 7}`,
    `{"consumers": {}, "rotate_after_days": 0}`,
    `{"consumers": {"a": {"risk": "low"}}}`,
    `{"consumers": {"a": {"runs": "daily"}}}`,
    `{"consumers": {"a": {"risk": "low", "runs": "daily"}, "a": {"risk": "low", "runs": "daily"}}}`,
  )
  expect parse_account(body) fails json.Error { .. }
}

test "a name that could change a URL's path is refused" {
  name = json.quote(each("", ".", "..", "a/b", "%2e%2e", "..;x", "a\nb"))
  consumers = `{"consumers": {` + name + `: {"risk": "low", "runs": "daily"}}}`
  expect parse_account(consumers) fails BadName { .. }
  expect parse(`{"accounts": {` + name + `: {"consumers": {}}}}`) fails BadName { .. }
}
