// A busker's avatar.
import avatar { Avatar }
import ../../share/writing { SelfContained }

pub view Initials(name: SelfContained) {
  <Avatar name={writing.bare(name)}/>
}
