// A scratch buffer for tests, which knows which of its cells hold meaningful values.

pub module

import ./views

pub type View = views.View
pub type BadView = views.BadView
