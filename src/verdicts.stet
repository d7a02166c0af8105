// What the report is to say of each entry. In a plain survey that's just the entry's standing, but
// a comparison with a baseline also passes over the strays that it can't call new.
import ./ownership { Standing }

// An accused entry has to be in a finding, and any other mustn't be.
pub table Verdict | is_accused: Bool {
  owned           | false
  old_stray       | false
  unowned         | true
  leftover        | true
  uncertain       | true
}

pub table verdict_for(standing: Standing) -> Verdict {
  :owned     => :owned
  :unowned   => :unowned
  :leftover  => :leftover
  :uncertain => :uncertain
}
