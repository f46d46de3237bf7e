// Rewrites one marked-up English sentence for each of its readers: "You share your folder" for
// Dana, and "Dana shares her folder" for everyone else. README.md describes the markup.

pub module

import ./src/cast
import ./src/event
import ./src/grammar
import ./src/markup
import ./src/participant
import ./src/pronouns
import ./src/template

pub type Template = template.Template
pub type Event = event.Event

pub type Participant = participant.Participant
pub type Pronouns = pronouns.Pronouns
pub type Number = grammar.Number

pub type MarkupError = markup.MarkupError
pub type MarkupProblem = markup.MarkupProblem
pub type CastError = cast.CastError
