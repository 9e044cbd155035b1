// Finds the <meta http-equiv="refresh" content="0; url=ADDRESS"> tags of a short page. The first
// one may make the page a shortcut. If it doesn't, each of them names a part.
import html

// It `shows_page` if it waits a second or more, or is only for a browser without scripts.
pub data Refresh { address: Text, shows_page: Bool }

// A longer page has something of its own to show.
const max_redirect_size = 4096

// Picks out the refreshes that a browser may follow, with or without scripts, as a page's tokens go
// by. Those are all of them up to the first that's outside <noscript>.
pub type Finder { is_done: Bool, is_in_noscript: Bool = false }

pub fn Finder.new(page: Str) -> Finder {
  Finder { is_done: page.size > max_redirect_size or not page.starts_with("<") }
}

// It has to be given each of the page's tokens, in order.
pub fn Finder.refresh_at(edit self, token: html.Token) -> Refresh? {
  if @is_done { return none }
  if token is :end("noscript") { @is_in_noscript = false }
  :start(tag) = token else return none
  if tag.name == "noscript" { @is_in_noscript = true }
  is_refresh = (tag.get("http-equiv") else "").equals_no_case_ascii("refresh")
  if tag.name != "meta" or not is_refresh { return none }

  content = (tag.get("content") else "").trim()
  address = try refresh_address(content)
  waits = content.trim_start_chars("0").get(0) is some('1'..='9')
  @is_done = not @is_in_noscript
  Refresh { address, shows_page: waits or @is_in_noscript }
}

pub fn first_in(page: Str) -> Refresh? {
  var finder = Finder.new(page)
  if finder.is_done { return none }
  for token in html.tokenizer(page) {
    if finder.refresh_at(token) is some(refresh) { return refresh }
  }

  none
}

const delay_digits = ascii_set("0123456789.")
const separators = ascii_set(";, \t\r\n")

// What follows the delay. It may have "url=" before it, and quotes around it.
fn refresh_address(content: Str) -> Text? {
  rest = content[content.skip(content.skip(0, delay_digits), separators)..]
  if rest.is_empty() { return none }

  (label, value) = rest.cut('=')
  address = if label.trim().equals_no_case_ascii("url") { (value else "").trim() } else { rest }
  if address.strip_prefix("'") is some(quoted) { return quoted.cut('\'').0.trim() }
  if address.strip_prefix(`"`) is some(quoted) { return quoted.cut('"').0.trim() }
  address
}
