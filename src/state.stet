// The stored data.
import server/saved_state
import server/store
import ./refusal { Refusal }
import ./vocabulary { Family, SpecimenId, Value }

// A specimen as the curator catalogued it, with what its own label says.
pub data Specimen { family: Family, name: Value?, place: Value?, date: Value? }

pub type State { pub specimens: store.Table<SpecimenId, Specimen> = store.Table() }

pub State is store.Tables

pub const database = saved_state.Database<State>.new()

pub State is saved_state.Stored {
  fn rules(_before: State, _after: State, edit _tx: saved_state.Tx) {}
}

pub fn State.specimen(self, id: SpecimenId) -> Specimen {
  @specimens.get(id) else fail Refusal(:unknown_specimen, "{id} isn't in the catalog")
}
