// What's in an owner's form, and the change that it amounts to.
import ./changes { Change }
import ./reading { Reading }
import ./records { Owner, OwnerId, Records }

pub data OwnerDraft { id: OwnerId, name: Text = "", contact: Text = "" }

// It's blank if no owner has this id.
pub fn OwnerDraft.of(all: Records, id: OwnerId) -> OwnerDraft {
  owner = all.owner(id) else return OwnerDraft { id }
  OwnerDraft { id, name: owner.name, contact: owner.contact }
}

pub fn OwnerDraft.read(self) -> Reading<Change> {
  if @name.is_blank() { return :incomplete("Give the owner a name.") }
  :complete(:put_owner(Owner { id: @id, name: @name.trim(), contact: @contact.trim() }))
}
