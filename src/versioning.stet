// The versions of a piece, and the notices that say which of them are bad. A list of notices is
// always one forecast time's, and is only used with that time's deposits.
import json { Json }
import ./hours { Hour }
import ./policy { Edition, PieceName }

pub type Version = Int where it >= 1

// One of an edition's pieces, in whichever version.
pub data PieceId { edition: Edition, name: PieceName }

// One version of a piece that a producer has put in the shared folder.
pub data Deposit { edition: Edition, name: PieceName, version: Version }

pub type Action = corrected | withdrawn
pub type Reason = Text where not it.is_blank(), "can't be blank"

// Says that a version is bad. If it was corrected, the next version took its place.
pub data Notice { run: Hour, piece: PieceName, version: Version, action: Action, reason: Reason }

pub Notice is Json { is_saved = true }

pub fn encode(notices: [Notice]) -> Text { "{json.pretty(json.encode(notices))}\n" }

// Returns the notices that readers have been given, and then any that they haven't.
pub fn merge(posted: [Notice], kept: [Notice]) -> List<Notice> {
  claim result.first_items(posted.size) == posted
  claim every notice: Notice {
    result.has(notice) == (posted.has(notice) or kept.has(notice))
  }

  given = Set.of(posted)
  posted + kept.filter(notice => not given.has(notice))
}

pub fn PieceId.first(self) -> Deposit {
  claim result.edition == @edition and result.name == @name and result.version == 1

  Deposit { edition: @edition, name: @name, version: 1 }
}

// Returns the version that's in force, or none if the piece is withdrawn.
pub fn PieceId.in_force(self, notices: [Notice]) -> Deposit? {
  claim (result is none) == is_condemned(@newest(notices), notices)
  claim result is none or result == @newest(notices)

  @first().or_replacement(notices)
}

// Returns the last version that the piece has had, even if that's withdrawn.
pub fn PieceId.newest(self, notices: [Notice]) -> Deposit {
  claim result.edition == @edition and result.name == @name
  claim every notice in notices {
    if corrects(notice, result) { notice.version < result.version }
  }

  claim result.version == 1 or any notice in notices {
    corrects(notice, result) and notice.version + 1 == result.version
  }

  @first().after_corrections(notices)
}

pub fn Deposit.notice(self, action: Action, reason: Reason) -> Notice {
  Notice { run: @edition.run, piece: @name, version: @version, action, reason }
}

pub fn Deposit.is_bad(self, notices: [Notice]) -> Bool {
  claim result == is_condemned(self, notices)

  notices.any(notice => notice.is_about(self) and notice.version >= @version)
}

// Returns this version, or the last one that has replaced it. It's none if that's withdrawn.
pub fn Deposit.or_replacement(self, notices: [Notice]) -> Deposit? {
  claim if is_condemned(@after_corrections(notices), notices) {
    result is none
  } else {
    result == @after_corrections(notices)
  }

  claim if not is_condemned(self, notices) { result == self }
  claim if result is none { was_withdrawn(self, notices) }
  claim if result is some(current) {
    current.edition == @edition and current.name == @name and not is_condemned(current, notices)
  }

  newest = @after_corrections(notices)
  if newest.is_bad(notices) { none } else { newest }
}

// Returns this version, or the last one that has replaced it, even if that's withdrawn.
pub fn Deposit.after_corrections(self, notices: [Notice]) -> Deposit {
  claim result.edition == @edition and result.name == @name and result.version >= @version
  claim every notice in notices {
    if corrects(notice, self) { notice.version < result.version }
  }

  claim result.version == @version or any notice in notices {
    corrects(notice, self) and notice.version + 1 == result.version
  }

  var version = @version
  for notice in notices {
    if notice.is_about(self) and notice.action == :corrected {
      version = max(version, notice.version + 1)
    }
  }

  Deposit { ..self, version }
}

fn Notice.is_about(self, deposit: Deposit) -> Bool {
  @run == deposit.edition.run and @piece == deposit.name
}

// The claims' terms, which call none of the code above.

pub spec fn is_condemned(deposit: Deposit, notices: [Notice]) -> Bool {
  any notice in notices { condemns(notice, deposit) }
}

// Whether this version, or a later one, has been withdrawn.
pub spec fn was_withdrawn(deposit: Deposit, notices: [Notice]) -> Bool {
  any notice in notices { condemns(notice, deposit) and notice.action == :withdrawn }
}

spec fn condemns(notice: Notice, deposit: Deposit) -> Bool {
  notice.run == deposit.edition.run
    and notice.piece == deposit.name
    and notice.version >= deposit.version
}

spec fn corrects(notice: Notice, deposit: Deposit) -> Bool {
  notice.run == deposit.edition.run and notice.piece == deposit.name and notice.action == :corrected
}
