// A terminal sends a key such as Delete as Esc, `[`, some digits and `;`, and one last character.
// If a slow line parts them, the library reads the later ones as keys of their own.
import extra/term_ui as ui
import extra/tui { Event }

// How much has arrived of a key that wasn't read whole.
pub type Fragment = nothing | escape | sequence

const parameter_bytes = ascii_set("0123456789;")

// Keeps the rest of such a key from the view. Call it before anything else that takes keys.
pub fn drop_leftovers(edit fragment: Fragment) {
  ui.intercept_keys(event => {
    is_dropped = is_leftover(fragment, event)
    fragment = after(fragment, event)
    is_dropped
  })

  notice_unknown(edit fragment)
}

// What the library can't read as a key isn't offered to `intercept_keys`. An open dialog keeps it
// from the rest of the view, and so has to call this too.
pub fn notice_unknown(edit fragment: Fragment) {
  ui.on_event(event => {
    if event is :unknown(_) { fragment = after(fragment, event) }
    false
  })
}

fn is_leftover(fragment: Fragment, event: Event) -> Bool {
  match fragment {
    :nothing => false
    :escape => event is :key(:char('['), :plain)
    :sequence => event is not :key(:char('c' | 'z'), :ctrl)
  }
}

// An Esc may begin another key, even when it's dropped as the end of this one.
fn after(fragment: Fragment, event: Event) -> Fragment {
  match event {
    :key(:escape, _) => :escape
    :key(:char('['), :plain) if fragment is :escape => :sequence
    :key(:char('0'..='9' | ';'), :plain) if fragment is :sequence => :sequence

    // These are what the library makes of a key that stops after its `[`, or among its digits.
    :key(:char('['), :alt) => :sequence
    :unknown(bytes) if is_unfinished(bytes) => :sequence
    else => :nothing
  }
}

fn is_unfinished(bytes: [u8]) -> Bool {
  bytes.strip_prefix("\x1b[") is some(rest) and rest.all(byte => parameter_bytes.has(byte))
}
