// The requests that only read, and their replies.
import json { Json }
import ./state { State }
import ./vocabulary { Family, SpecimenId, Value }

pub data SpecimenReply is Json {
  specimen: SpecimenId,
  family: Family,
  name: SourcedValue?,
  place: SourcedValue?,
  date: SourcedValue?,
}

// `from` is "label" for what the curator catalogued.
pub data SourcedValue { value: Value, from: Text }

pub fn specimen(state: State, id: SpecimenId) -> SpecimenReply {
  held = state.specimen(id)
  SpecimenReply {
    specimen: id,
    family: held.family,
    name: from_label(held.name),
    place: from_label(held.place),
    date: from_label(held.date),
  }
}

fn from_label(value: Value?) -> SourcedValue? { SourcedValue { value: try value, from: "label" } }
