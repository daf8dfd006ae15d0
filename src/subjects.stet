// The house's tree of subjects, which the chief cataloger keeps.
import server/backend { User }
import ./state { State }
import ./tree { Node }

export query outline(_user: User, db: State) -> List<Node> { tree.outline(db) }
