// The fields that name a hearing.
import editing { Draft }
import ../../share/hearing { Details }
import ./layout { Field }

pub view DetailsFields(edit details: Draft<Details>) {
  <Field label="Claimant" value={edit @details.claimant} required/>
  <Field label="Respondent" value={edit @details.respondent} required/>
  <Field label="Case number" value={edit @details.reference} placeholder="ARB 123/27"/>
  <Field label="Venue" value={edit @details.venue} placeholder="Maxwell Chambers"/>
}
