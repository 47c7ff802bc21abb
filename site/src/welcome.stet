// What a visitor sees, at any address.
import messages { translate }
import ../../share/joining { anyone_may_join }
import ./car_picture { CarPicture }
import ./language
import ./sign_in { SignInForm }

pub view Welcome() {
  <main>
    <div class="stack">
      <h1>{translate("What Fit the Old Taxi")}</h1>
      <p class="pitch">
        {translate(
          "Havana's mechanics share which parts bolted on, which needed the lathe, and what's worth trying next."
        )}
      </p>
      <div class="street">
        <CarPicture year={1948} paint={:cobalt}/>
        <CarPicture year={1957} paint={:flamingo}/>
        <CarPicture year={1952} paint={:mango}/>
      </div>
    </div>
    <div class="stack door">
      <SignInForm/>
      if not anyone_may_join {
        <p class="muted">{translate("New here? Ask a senior mechanic to invite you.")}</p>
      }
      <p><a href={language.other().address()}>{language.other().own_name}</a></p>
    </div>
  </main>
}
