// Which screen the session is on. It's apart from session.stet so that the art, which draws each
// screen, needn't import the page's vars.
pub type Phase = title | playing | paused | finished
