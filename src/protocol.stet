// The requests and replies, each of which is one datagram. README.md lists them.
import ./codes { Code }
import ./lookups { Resolution }
import ./promises

pub const max_request_size = 1_024

pub type Verb = issue | resolve | suggest

// The subject is the rest of the line, just as it was sent.
pub data Request { verb: Verb, subject: List<u8> }

pub type Reply =
  | code(Code)
  | resolved(Resolution)
  | suggested(List<Code>)
  | bad_key
  | full   // The quota of codes is used up.
  | retry  // The code may or may not have been saved.

// Returns none for a datagram that isn't a request. That gets no reply, since two servers that
// answered each other's errors would never stop.
pub fn parse(datagram: [u8]) -> Request? {
  claim promises.subject_of(datagram, "ISSUE") == subject_for(result, :issue)
  claim promises.subject_of(datagram, "RESOLVE") == subject_for(result, :resolve)
  claim promises.subject_of(datagram, "SUGGEST") == subject_for(result, :suggest)

  line = datagram.strip_suffix("\r\n") else datagram.strip_suffix("\n") else datagram
  (word, subject) = line.cut(' ')
  verb: Verb = match word {
    "ISSUE" => :issue
    "RESOLVE" => :resolve
    "SUGGEST" => :suggest
    else => return none
  }

  Request { verb, subject: subject else [] }
}

spec fn subject_for(parsed: Request?, verb: Verb) -> [u8]? {
  if parsed is some(request) and request.verb == verb { request.subject[..] } else { none }
}

// A reply ends with its request's subject. Datagrams can come late or twice, and a client would
// otherwise take one order's code for another's.
pub fn encode(reply: Reply, subject: [u8]) -> List<u8> {
  shown = without_controls(subject)
  match reply {
    :code(code) => concat(["CODE ", code, " ", shown, "\n"])
    :resolved(:exact(code)) => concat(["EXACT ", code, " ", shown, "\n"])
    :resolved(:repaired(code)) => concat(["REPAIRED ", code, " ", shown, "\n"])
    :resolved(:unknown) => concat(["UNKNOWN ", shown, "\n"])
    :suggested([]) => concat(["NOTHING ", shown, "\n"])
    :suggested(found) => concat(["MAYBE ", with_commas(found), " ", shown, "\n"])
    :bad_key => concat(["BADKEY ", shown, "\n"])
    :full => concat(["FULL ", shown, "\n"])
    :retry => concat(["RETRY ", shown, "\n"])
  }
}

// A line break could otherwise pass for the start of another reply.
fn without_controls(subject: [u8]) -> List<u8> {
  claim result == promises.shown(subject)

  subject.map(byte => if byte < ' ' or byte == 0x7f { '?' } else { byte })
}

fn with_commas(found: [Code]) -> List<u8> {
  claim result == promises.listed(found)

  found.map(code => copy code[..]).join(",")
}
