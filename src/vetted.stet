// Opens a register for a command. The limits in package.stet make this the only way to do so.
import ./audit
import ./pager { Pager }

pub fn open_to_read(folder: Path) -> Pager { vet(pager.open_to_read(folder)) }
pub fn open_to_change(folder: Path) -> Pager { vet(pager.open_to_change(folder)) }

// A register that has no ledger yet can only be checked as a whole.
fn vet(take register: Pager) -> Pager {
  if not register.has_ledger() { _ = audit.check(register) }
  register
}
