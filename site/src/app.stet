import ./picture/pictograms { Pictogram, Sign }
import ./picture/scene { Scene }
import ./rules/words { Relation, Thing }
import ./story/peoples { People }

view Page() {
  <main class="flow">
    <h1>"The Guest Room They Built"</h1>
    for people in People.all {
      <section class={people.name}>
        <Scene room={people.build_home([]).room} people={people}/>
        <div class="row">
          for thing in Thing.all { <Pictogram thing={thing} people={people}/> }
          for relation in Relation.all { <Sign relation={relation}/> }
        </div>
      </section>
    }
  </main>
}
